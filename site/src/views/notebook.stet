// The keeper's notebook, under the valley.
import widgets/tabs
import ../state/keeper
import ../state/notebook as book { Leaf }
import ../words
import ./cycles { CycleTable }
import ./grove_notes { GroveNotes }
import ./honors { HonorList }
import ./plans { Plans }

pub view Notebook() {
  <section id="notes" class="panel notebook" aria-label="Notebook">
    <tabs.Tabs
      id="notebook"
      aria-label="Notebook"
      items={Leaf.all}
      selected={book.leaf}
      on.select={book.turn_to(value)}
    >
      view label(leaf) {
        match leaf {
          :grove => "{words.grove_name(book.site)}"
          :cycles => "Cycles"
          :honors => "Honors {keeper.earned.size}/{keeper.standings.size}"
          :plans => "Plans"
        }
      }
    </tabs.Tabs>
    <tabs.Panel id="notebook">
      match book.leaf {
        :grove => <GroveNotes site={book.site}/>
        :cycles => <CycleTable/>
        :honors => <HonorList/>
        :plans => <Plans/>
      }
    </tabs.Panel>
  </section>
}
