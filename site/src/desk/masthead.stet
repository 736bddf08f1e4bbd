// The title, and the three figures that matter most.
import icons { Icon }
import ../office
import ../words
import ./orders

pub view Masthead() {
  live firm = office.firm

  <header>
    <hgroup>
      <h1>"Paid by the Mile"</h1>
      <p>"Surveyors to the Admiralty, at £66 for each new mile"</p>
    </hgroup>
    <dl>
      <div><dt>"Coastline"</dt><dd id="coast">{words.miles(@firm.coast())}</dd></div>
      <div>
        <dt>"Surveyors idle"</dt>
        <dd id="idle">"{@firm.idle_surveyors().size} of {Int(@firm.outfit.surveyor) + 1}"</dd>
      </div>
      <div>
        <dt>"Purse"</dt>
        <dd id="purse">
          "{words.pounds(@firm.purse)} " <small>{words.small_change(@firm.purse)}</small>
        </dd>
      </div>
    </dl>
    <div class="tools">
      <button
        class="ghost icon"
        aria-label="Start afresh"
        title="Start afresh"
        on.click={orders.start_afresh()}
      >
        <Icon name={icons.rotate_ccw}/>
      </button>
    </div>
  </header>
}
