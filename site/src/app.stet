import ./desk/masthead { Masthead }
import ./desk/panel { Panel }
import ./desk/shop { Shop }
import ./desk/stretches { StretchList }
import ./map/chart { Chart }

view Page() {
  <div class="desk light">
    <Masthead/>
    <main>
      <Chart/>
      <StretchList/>
      <Panel/>
      <Shop/>
    </main>
  </div>
}
