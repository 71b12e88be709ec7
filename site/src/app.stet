import icons { Icon }
import widgets/tooltips
import ./chart/chart { Chart }
import ./desk

view Page() {
  <div class="app">
    <Masthead/>
    <main>
      <Chart/>
    </main>
    <tooltips.Tooltips/>
  </div>
}

view Masthead() {
  <header class="masthead dark">
    <span class="logo"><Icon name={icons.train_front}/></span>
    <hgroup>
      <h1>"Connection Check"</h1>
      <p>{desk.work.title}</p>
    </hgroup>
  </header>
}
