import ./state/book
import ./views/triangle_panel { TrianglePanel }

view Page() {
  <main>
    <header>
      <hgroup>
        <h1>"Subscriber Retention Triangle"</h1>
        <p>
          "Who will still be paying, and was it a weak intake or just a bad month? "
          if book.is_example { <span class="badge">"Example data"</span> }
        </p>
      </hgroup>
    </header>
    <TrianglePanel/>
  </main>
}
