// The keeper's notebook, under the valley.
import ../state/notebook as book
import ../words
import ./grove_notes { GroveNotes }

pub view Notebook() {
  <section class="panel notebook" aria-label="Notebook">
    <h2>{words.grove_name(book.site)}</h2>
    <GroveNotes site={book.site}/>
  </section>
}
