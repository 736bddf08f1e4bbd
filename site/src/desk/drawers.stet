// In a window that's too narrow for the whole desk, its three parts take turns beside the chart.
import widgets/tabs
import ../office
import ../rules/catalogue { Ware }
import ../selection
import ./panel { Panel }
import ./shop { Shop }
import ./stretches { StretchList }

type Drawer = stretches | selected | shop

// This is where style.css changes the layout.
const narrow_window = "(max-width: 70rem)"

var is_narrow = Window.matches_media(narrow_window)

task follow_window {
  loop {
    await Window.wait_for(["resize"])
    @is_narrow = Window.matches_media(narrow_window)
  }
}

pub view Drawers() {
  var open = Drawer.stretches

  if @is_narrow {
    <div class="drawers">
      <tabs.Tabs
        id="drawers"
        aria-label="Desk"
        items={Drawer.all}
        selected={@open}
        on.select={@open = value}
      >
        view label(drawer) { {title(drawer)} }
      </tabs.Tabs>
      <tabs.Panel id="drawers" key={@open}>
        match @open {
          :stretches => <StretchList/>
          :selected => <Panel/>
          :shop => <Shop/>
        }
      </tabs.Panel>
    </div>
  } else {
    <Shop/>
    <StretchList/>
    <Panel/>
  }
}

fn title(drawer: Drawer) -> Text {
  affordable = Ware.all.count(ware => office.firm.can_buy(ware))
  match drawer {
    :stretches => "All shores"
    :selected => selection.stretch.title
    :shop => if affordable > 0 { "Shop ({affordable})" } else { "Shop" }
  }
}
