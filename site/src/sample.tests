import ./benches { add_mapped }

fn own_batch(switch: Str, marker: Str) -> Batch {
  text = "call_ref,seq,last,start,duration,a_number,b_number\nA,1,{marker},2027-01-04 09:00:00,7,,"
  Batch { name: "mine", switch, text }
}

test "nothing is left of a sample that has only been tried out" {
  var tried = bench()
  tried.put_batch(late_batch())
  tried.batches[3].text = tried.batches[3].text.replace("?", each("?", "1"))
  for _ in 0..each(0..3) { tried.close_run() }
  clear(edit tried)
  expect tried == Workbench {}
}

test "a real batch outlasts the sample, even if its switch has a sample's name" {
  own = own_batch(each("North", "Harbour"), "Y")
  var mixed = bench()
  add_mapped(edit mixed, own)
  clear(edit mixed)
  expect mixed.batches == [own] and mixed.switches.map(switch => some(switch.name)) == [own.switch]
  expect mixed.run().balance.billed == 7
}

test "a closed run with a real call outlasts the sample, whether that was billed or held" {
  var mixed = bench()
  add_mapped(edit mixed, own_batch("North", each("Y", "N")))
  mixed.close_run()
  mixed.batches = []
  var cleared = copy mixed
  clear(edit cleared)
  expect cleared == Workbench { ..mixed, is_sample: false }
}
