// The title, and the three figures that matter most.
import icons { Icon }
import ../office
import ../words
import ./field_book { FieldBook }
import ./orders

pub view Masthead() {
  var is_book_open = false
  live firm = office.firm

  <header>
    <hgroup>
      <h1>"Paid by the Mile"</h1>
      <p>"Surveyors to the Admiralty, at £66 for each new mile"</p>
    </hgroup>
    <dl>
      <div><dt>"Coastline"</dt><dd id="coast">{words.miles(@firm.coast())}</dd></div>
      <div>
        <dt>"Surveyors idle"</dt>
        <dd id="idle">"{@firm.idle_surveyors().size} of {Int(@firm.outfit.surveyor) + 1}"</dd>
      </div>
      <div>
        <dt>"Purse"</dt>
        <dd id="purse">
          "{words.pounds(@firm.purse)} " <small>{words.small_change(@firm.purse)}</small>
        </dd>
      </div>
    </dl>
    <div class="tools">
      <button class="ghost" on.click={@is_book_open = true}>
        <Icon name={icons.book_open}/>"Field book"
      </button>
      <button
        class="ghost icon"
        aria-label="Start afresh"
        data-tip="Start afresh"
        on.click={orders.start_afresh()}
      >
        <Icon name={icons.rotate_ccw}/>
      </button>
    </div>
  </header>
  if @is_book_open { <FieldBook on.close={@is_book_open = false}/> }
}
