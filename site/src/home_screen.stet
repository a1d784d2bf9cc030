// The first screen: what each person needs to know this week.
import ./layout { Shell }

view HomeScreen() at "/" in Shell {
  <title>"This week"</title>
  <h1>"This week"</h1>
}
