// A board that rotates a warehouse's scanner batteries, and learns what drains them.
import icons { Icon }
import ./views/board { Board }

view Page() {
  <div class="app">
    <header class="top-bar">
      <h1><Icon name={icons.battery_charging}/>"Battery Rotation"</h1>
    </header>
    <main><Board/></main>
  </div>
}
