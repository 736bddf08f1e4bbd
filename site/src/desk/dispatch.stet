// The latest letter, in a strip above the chart.
import icons { Icon }
import ../office
import ./letters { latest_letter }

pub view Dispatch() {
  live letter = latest_letter(office.firm)

  <aside class.final={office.firm.is_contract_finished()} aria-label="From the Admiralty">
    <span class="seal" aria-hidden="true"><Icon name={icons.anchor}/></span>
    <p role="status">
      <span id="letter" key={@letter}><b>"The Admiralty writes: "</b>{@letter}</span>
    </p>
  </aside>
}
