import widgets/dialog
import widgets/toasts
import widgets/tooltips
import ./attention { Attention, WindowFocus }
import ./desk/dispatch { Dispatch }
import ./desk/drawers { Drawers }
import ./desk/masthead { Masthead }
import ./map/chart { Chart }
import ./office

with Attention = WindowFocus {}

view Page() {
  <div class="desk light">
    <Masthead/>
    // An order that was given before the books are up to date would take effect in the past.
    <main inert={office.is_opening or office.is_catching_up}>
      <Dispatch/>
      <Chart/>
      <Drawers/>
    </main>
    if office.is_catching_up {
      <p class="catching-up" role="status">
        "Adding up the work that was done while you were away…"
      </p>
    }
    <dialog.ConfirmDialog/>
    <toasts.ToastList/>
    <tooltips.Tooltips/>
  </div>
}
