// What every screen has around it.
import ../art/thing { Thing }

pub view Frame(children: view()) {
  <header class="bar">
    <a class="logo" href="/">
      <svg class="art" viewBox="-50 -50 100 100" aria-hidden="true">
        <Thing square={:pair(0, 0)}/>
      </svg>
      <span>"Cats, Toast and Gravity"</span>
    </a>
  </header>
  children()
}

pub view NotFound() {
  <title>"No such kitchen"</title>
  <main class="flow narrow">
    <h1>"There's no kitchen here"</h1>
    <p>"The link may have been cut short. " <a href="/">"See all the kitchens."</a></p>
  </main>
}
