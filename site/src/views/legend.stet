import ../rules/marks { Marks }
import ../rules/pond_marks { PondMark }

// What the pins on the map mean, and what each kind adds up to.
pub view Legend(marks: Marks, ponds: [PondMark]) {
  <ul class="legend" aria-label="On the map">
    <li><i class="caught"></i>"{marks.caught.sum()} caught"</li>
    <li><i class="stranded"></i>"{marks.stranded.sum()} stranded"</li>
    <li
      tabindex="0"
      data-tip="A flood took these over a basket, a dam or the flats. Only eels thick enough for one of your baskets to hold are marked. They count as escaped once they reach the sea."
    >
      <i class="swept"></i>"{marks.swept.sum()} swept past by floods"
    </li>
    if not ponds.is_empty() {
      <li><i class="died"></i>"{ponds.sum(one => one.died)} died in ponds"</li>
      <li><i class="washed-out"></i>"{ponds.sum(one => one.washed_out)} washed out"</li>
    }
  </ul>
}
