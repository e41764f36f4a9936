// The little figure that stands for a player. Its badge tells the standings apart without color.
import ../rules/group { Standing }

pub view Pawn(standing: Standing, has_left: Bool = false) {
  <svg class="pawn is-{standing.name}" class.left={has_left} viewBox="0 0 16 20" aria-hidden="true">
    <path class="body" d="M 1.5 19 V 15 a 6.5 6.5 0 0 1 13 0 V 19 Z"/>
    <circle class="body" cx="8" cy="5.2" r="4.2"/>
    match standing {
      :won => <path class="badge-mark" d="M 5 14.5 l 2.2 2.2 l 4 -4.5"/>
      :stuck => <path class="badge-mark" d="M 6.2 12.5 v 4 M 9.8 12.5 v 4"/>
      :doomed => <path class="badge-mark" d="M 5.7 12.3 l 4.6 4.6 M 10.3 12.3 l -4.6 4.6"/>
      :unknown => <path class="badge-mark" d="M 8 14.5 v 0.1" stroke-width="3.5"/>
      :moving => {}
    }
  </svg>
}
