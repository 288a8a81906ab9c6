import ./layout { Shell }

view HomeScreen() at "/" in Shell {
  <h1>"How Buyers Grade Our Teak"</h1>
  <p><a href="/logs">"Enter your logs"</a></p>
}
