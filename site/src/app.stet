import ./map/chart { Chart }

view Page() {
  <div class="desk light">
    <header class="masthead"><h1>"Paid by the Mile"</h1></header>
    <main><Chart/></main>
  </div>
}
