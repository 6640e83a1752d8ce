// Why every change to the wires can be undone.
import ./circuit { Circuit, changed }
import ./subset_proof { subset_is_allowed }
import ./wires { Batch, Wire }

pub proof fn inverse_undoes_batch(before: Circuit, batch: Batch, after: Circuit) {
  require before.accepts(batch)
  require after.wires == changed(before.wires, batch), identical(after.rules, before.rules)

  spec undo = batch.inverse()

  claim after.accepts(undo)
  claim every wire: Wire {
    changed(after.wires, undo).has(wire) == before.wires.has(wire)
  }

  subset_is_allowed(before.rules, before.wires, changed(after.wires, undo))
}
