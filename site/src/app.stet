// A training calendar for a blind runner and her guides.
import ./views/calendar { Calendar }

view Page() {
  <div class="page">
    <header class="masthead"><h1>"Runner and Guide Weeks"</h1></header>
    <main><Calendar/></main>
  </div>
}
