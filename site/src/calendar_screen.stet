// The first screen.
import ./layout { Shell }

view CalendarScreen() at "/" in Shell { <h1>"Calendar"</h1> }
