// Gives each call that takes a handle or a loan one from another pool.
import runtime
import sim
import slices { Pool }
import tasks

type Call =
  | release
  | share
  | slice
  | trim
  | split_to
  | split_off
  | append_to
  | append_from
  | join_front
  | join_back
  | write
  | gather
  | compare_left
  | compare_right
  | equals_left
  | equals_right
  | equals_bytes
  | find
  | get
  | to_list
  | chunks
  | room_without
  | lend
  | give_back

// Both pools have a handle and a loan in the same slots and of the same size, so only the check of
// their owner can tell them apart. The odd sizes and positions are for calls that could end early.
fn misuse(call: Call) {
  var ours = Pool.new(), theirs = Pool.new()
  var own = ours.copy_in("public"), foreign = theirs.copy_in("secret")
  empty = ours.copy_in("")
  _ = theirs.copy_in("")
  var own_loan = ours.lend(own), foreign_loan = theirs.lend(foreign)
  if call == :give_back { swap(edit own_loan, edit foreign_loan) }
  {
    match call {
      :release => ours.release(foreign)
      :share => _ = ours.share(foreign)
      :slice => _ = ours.slice(foreign, 1, 1)
      :trim => ours.trim(edit foreign, 0, 6)
      :split_to => _ = ours.split_to(edit foreign, 2)
      :split_off => _ = ours.split_off(edit foreign, 2)
      :append_to => ours.append(edit foreign, empty)
      :append_from => ours.append(edit own, foreign)
      :join_front => _ = ours.join(foreign, own)
      :join_back => _ = ours.join(own, foreign)
      :write => ours.write(edit foreign, 0, "x")
      :gather => _ = ours.gather(edit foreign)
      :compare_left => _ = ours.compare(foreign, empty)
      :compare_right => _ = ours.compare(empty, foreign)
      :equals_left => _ = ours.equals(foreign, empty)
      :equals_right => _ = ours.equals(empty, foreign)
      :equals_bytes => _ = ours.equals_bytes(foreign, "")
      :find => _ = ours.find(foreign, 'p')
      :get => _ = ours.get(foreign, -1)
      :to_list => _ = ours.to_list(foreign)
      :chunks => _ = ours.chunks(foreign)
      :room_without => _ = ours.room_without(Deque.of([foreign]))
      :lend => ours.give_back(ours.lend(foreign))
      :give_back => {}
    }
  } catch _ {
    panic("every range is within its string")
  }

  ours.give_back(own_loan)
  theirs.give_back(foreign_loan)
}

test "every call refuses a handle or a loan of another pool" {
  call = each(Call.all)
  sim.allow_panics(1)
  expect tasks.isolated(() => misuse(call)) fails tasks.StopReport { .. }
  expect runtime.last_stop()?.message == "this handle belongs to another pool"
}

// A test that has parameters gets generated random numbers too, which often repeat. A user's own
// tests are where a stray handle should be caught, so pools have to stay apart there.
test "pools are told apart in a test with generated inputs" (call: Call) {
  sim.allow_panics(1)
  expect tasks.isolated(() => misuse(call)) fails tasks.StopReport { .. }
  expect runtime.last_stop()?.message == "this handle belongs to another pool"
}
