// The page's heading and credit, and the two dialogs that explain the game.
import widgets/dialog { Dialog }
import ../rules/meals
import ../rules/migration { breeders_needed }
import ../rules/pond

table Topic | title: Str {
  rules     | "How it works"
  origins   | "The real eel channels"
}

pub view Masthead() {
  var open: Topic? = none

  <header class="masthead">
    <hgroup>
      <h1>"Stone Channels for Eels"</h1>
      <p>
        "An invented wetland, inspired by the eel channels of the Gunditjmara people in Australia"
      </p>
    </hgroup>
    for topic in Topic.all {
      <button class="small" on.click={@open = topic}>{topic.title}</button>
    }
  </header>
  if @open is some(topic) {
    <Dialog class="about" aria-label={topic.title} on.close={@open = none}>
      <h2 tabindex="-1" autofocus>{topic.title}</h2>
      match topic {
        :rules => <Rules/>
        :origins => <Origins/>
      }
      <button on.click={@open = none}>"Back to the wetland"</button>
    </Dialog>
  }
}

view Rules() {
  <ul>
    <li>
      <b>"Water opens and closes routes. "</b>
      "The river runs in a drought. Low water also fills the creek, high water the reed marsh, "
      "and a flood the grassy flats."
    </li>
    <li>
      <b>"Eels follow the current. "</b>
      "At a fork, a route with twice the current is twice as likely to get each eel. They wait in "
      "still water, and linger among reeds."
    </li>
    <li>
      <b>"A basket holds only eels that are thicker than its gaps. "</b>
      "In a flood, a basket in a deep channel is too far under to hold any."
    </li>
    <li><b>"Falling water strands eels "</b> "if the place that they're in goes dry."</li>
    <li>
      <b>"Large eels breed at sea. "</b>
      "If fewer than {breeders_needed} get there in a year, fewer eels come in the next."
    </li>
    <li>
      <b>"People need {meals.need} large eels a season. "</b>
      "As a season ends, each basket's large catch goes into the sound ponds that touch it, which "
      "hold {pond.capacity} each. People eat from what's left, and share any more with neighbors. If "
      "they're still hungry, they take eels from the ponds."
    </li>
    <li>
      <b>"A pond is sound while there's water beside it, but not over it. "</b>
      "If a season begins with it dry or flooded, people carry its eels to the first sound pond with "
      "room, reading the map like a page, however far away that is. Any left in a dry pond die, and "
      "count as waste, and any left in a flooded one are washed out. A pond changes nothing about "
      "where water flows or eels swim."
    </li>
  </ul>
  <p>
    "Your works carry on from one challenge to the next, and removing something gives its work "
    "days back. On the map, the arrow keys move and Enter uses your tool."
  </p>
}

view Origins() {
  <p>
    "At Budj Bim, on Gunditjmara Country in south-western Victoria, Gunditjmara people built "
    "channels, weirs and dams from the stone of an old lava flow. With these and woven baskets "
    "they trapped, stored and harvested kooyang, the short-finned eel."
  </p>
  <p>
    "Parts of the system are at least 6,600 years old, which makes it one of the oldest known "
    "aquaculture systems in the world. Gunditjmara people care for it today, and in 2019 the "
    "Budj Bim Cultural Landscape was added to UNESCO's World Heritage List."
  </p>
  <p>
    "This game owes its idea to their engineering. Its wetland, seasons and numbers are "
    "invented, and much is simplified: real eels take many years to grow. It wasn't made with "
    "the Gunditjmara, and doesn't speak for them. To learn from them, look up the Gunditj "
    "Mirring Traditional Owners Aboriginal Corporation."
  </p>
}
