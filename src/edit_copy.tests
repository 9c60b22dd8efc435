import system { FakeEnv }

// Copies pile up in a shared folder, and a few runs wouldn't show that names are too easily
// repeated.
test "ten thousand copies all have different names" with Env = FakeEnv.new() {
  names = List.filled_by(10_000, _ => name_of(EditCopy.new()))
  expect Set.of(names).size == names.size
}

fn name_of(edit_copy: EditCopy) -> Text { "{edit_copy.path}" }
