// Where an object went that nobody had claimed.
import ../../src/trays { Disposed }
import ./times

pub view DisposalNote(disposed: Disposed) {
  <div class="two-lines owner disposal">
    <span class="badge">{disposed.destination.label}</span>
    if not disposed.reference.is_blank() { <small>"Reference: {disposed.reference}"</small> }
    <small>"{times.full(disposed.at)}, by {disposed.clerk}"</small>
  </div>
}
