// The latest letter, in a strip above the chart.
import icons { Icon }
import ../office
import ./letters { is_finished, latest_letter }

pub view Dispatch() {
  live letter = latest_letter(office.firm)

  <aside class.final={is_finished(office.firm)} aria-label="From the Admiralty">
    <span class="seal" aria-hidden="true"><Icon name={icons.anchor}/></span>
    <p role="status">
      <span id="letter" key={@letter}><b>"The Admiralty writes: "</b>{@letter}</span>
    </p>
  </aside>
}
