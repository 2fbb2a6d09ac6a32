import ./views/home { Home }

view Page() {
  <Home/>
}
