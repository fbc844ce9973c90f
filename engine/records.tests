type Few = u8 where it < 3
type Pick = figure(Few) | call(Few) | last_figure

fn source_of(pick: Pick) -> Source {
  match pick {
    :figure(number) => Source.of_figure(number)
    :call(number) => Source.of_call(CallId(u32(number)))
    :last_figure => Source.of_figure((1 << 31) - 1)
  }
}

test "records agree with plain lists" (steps: List<(Few, List<Pick>)>) {
  var records = Records(), held = [empty_record; 3], model = List.filled(3, List<Source>())
  for (number, picks) in steps {
    model[number] = picks.map(source_of)
    records.release(held[number])
    held[number] = records.add(model[number])

    for n, record in held {
      var visited = List<(Int, Source)>()
      records.each(record, (at, source) => visited.push((at, source)))
      expect visited == List.filled_by(model[n].size, at => (at, model[n][at]))
      expect records.matches(record, model[number]) == (model[n] == model[number])
      for at in 0..model[n].size + 3 { expect records.get(record, at) == model[n].get(at) }
    }
  }
}

test "the differences are the reads that another record lacks in the same position" (
  picks: List<Pick>,
  other_picks: List<Pick>,
) {
  (sources, others) = (picks.map(source_of), other_picks.map(source_of))
  var records = Records(), at: Size = 0
  record = records.add(sources)
  other = records.add(others)
  for position, source in sources {
    if others.get(position) != source {
      expect records.next_difference(record, other, edit at) == source
    }
  }

  expect records.next_difference(record, other, edit at) is none
}
