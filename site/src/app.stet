import site

import ./screens/explore { Explore }

const config = site.Config { base: "./" }

view Page() {
  <div class="page">
    <header class="masthead">
      <h1>"Leaves " <em>"from their descriptions"</em></h1>
    </header>
    <main><Explore/></main>
  </div>
}
