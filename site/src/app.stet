import ./art/patterns { Patterns }
import ./title { Title }

view Page() {
  <main class="light">
    <Patterns/>
    <Title/>
  </main>
}
