test "the table agrees with a Map when it's as full as a trial can make it" (starts: List<u8>) {
  var memory = List.filled(memory_size(u32(starts.size)), u8(0)), model = Map<u8, Starts>()
  for n, start in starts {
    model[start] = [u32(n), 1, 2, 3]
    put(edit memory, Int(start), [u32(n), 1, 2, 3])
  }

  for start in 0..256 {
    expect get(memory, start) == (model.get(u8(start)) else [u32(start); 4])
  }
}
