// The first screen.
import ./shell { Shell }

view Home() at "/" in Shell { <main class="flow"><h1>"Budget Steps"</h1></main> }
