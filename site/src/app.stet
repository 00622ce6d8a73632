import ./scene { Scene }

view Page() {
  <main class="dark">
    <header>
      <h1>"The Squid’s Long Arms"</h1>
      <p>"Each note that you hold takes an arm, and the arm’s shape is its sound wave."</p>
    </header>
    <div class="stage">
      <Scene/>
    </div>
  </main>
}
