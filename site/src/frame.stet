// What surrounds every screen.
import icons { Icon }

pub view Frame(children: view()) {
  <div class="shell">
    <header>
      <a class="brand" href="/"><Icon name={icons.tag}/>"Price Book"</a>
    </header>
    <main class="flow">children()</main>
  </div>
}
