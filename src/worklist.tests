type Junction = u32 where it < 3
type Step = push(Bool, Junction) | pop

test "it behaves like a list without repeats, even when it's full" (steps: List<Step>) {
  var worklist = Worklist.new(3), model = List<u32>()
  for step in steps {
    match step {
      :push(is_wanted, junction) => {
        worklist.push_if(is_wanted, junction)
        if is_wanted and not model.has(junction) { model.push(junction) }
      }
      :pop => expect worklist.pop() == if model.is_empty() { none } else { model.remove(0) }
    }
  }

  for junction in model { expect worklist.pop() == junction }
  expect worklist.pop() is none
}
