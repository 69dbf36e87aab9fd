// A bare slab's clue bones, each beside its twin.
import ./paint/clue_marks
import ./rules/readings { ClueReading }

pub view ClueList(readings: List<ClueReading>) {
  <ul class="clues" aria-label="Clue bones">
    for i, it in readings key it.bone.pair.name {
      <li>
        <span class="swatch" style.background-color={clue_marks.Tint.all[i].color}></span>
        <span>"{it.bone.pair.title} "</span>
        <span class="figure">"{it.length().to_fixed(0)} mm "</span>
        <small class="figure">"twin {it.twin_length().to_fixed(0)} mm "</small>
        <span class="fit" class.success={it.fit() == :matched}>{it.fit().text}</span>
      </li>
    }
  </ul>
}
