// The handles on the selected piece, which turn a desk or a screen, or stretch a partition.
import ../rules/gestures
import ../rules/pieces { End, Piece }
import ../state/document
import ../state/pointing

pub view Handles(piece: Piece) {
  if pieces.pose_of(document.plan.floor, piece) is some(pose) {
    place = gestures.turn_handle(pose)
    <g
      class="handle turn"
      transform="translate({place.x} {place.y})"
      on.pointerdown={pointing.take_hold(:turn_handle(piece))}
    >
      <circle r="17"/>
      <path d="M 7 4 A 8 8 0 1 1 7 -4 M 8 -10 V -3 H 1"/>
    </g>
  }
  if piece is :partition(index) {
    for end in End.all {
      point = pieces.end_of(document.plan.floor.partitions[index], end)
      <circle
        class="handle end-{end.name}"
        cx={point.x}
        cy={point.y}
        r="14"
        on.pointerdown={pointing.take_hold(:end(index, end))}
      />
    }
  }
}
