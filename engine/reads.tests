type Few = u8 where it < 3
type Pick = figure(Few) | call(Few)

fn source_of(pick: Pick) -> Source {
  match pick {
    :figure(number) => Source.of_figure(number)
    :call(number) => Source.of_call(CallId(u32(number)))
  }
}

fn three_of_each() -> Reads {
  var reads = Reads(3)
  for _ in 0..3 { reads.add_call() }
  reads
}

fn Reads.sources(self, call: CallId) -> List<Source> {
  var sources = List<Source>(), id = @first(call)
  while id != no_read {
    sources.push(@source(id))
    id = @next(id)
  }

  sources
}

test "records and readers agree with plain lists" (steps: List<(Few, List<Pick>)>) {
  var reads = three_of_each(), model = List.filled(3, List<Source>())
  for (number, picks) in steps {
    before = model.flatten()
    model[number] = picks.map(source_of)
    var unread = List<CallId>()
    reads.record(CallId(u32(number)), model[number], edit unread)

    for n in 0..3 {
      expect reads.sources(CallId(u32(n))) == model[n]
      for source in [Source.of_figure(n), Source.of_call(CallId(u32(n)))] {
        var times = [0; 3]
        reads.each_reader(source, reader => times[Int(reader)] += 1)
        expect times[..] == model.map(record => record.count(each => each == source))
        expect reads.reader_count(source) == times.sum()
        if source.call() is some(call) and before.has(source) and times.sum() == 0 {
          expect unread.has(call)
        }
      }
    }
  }
}

test "the room of a dropped read is used again" {
  var reads = three_of_each(), unread = List<CallId>()
  for n in 0..100 {
    call = CallId(u32(n % 3))
    reads.record(call, [Source.of_figure(0), Source.of_figure(1)], edit unread)
    reads.record(call, [], edit unread)
  }

  expect reads.reads.size == 2
}
