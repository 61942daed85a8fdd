with Intake = Jobs.new()

fn job(sender: Str, reference: Int) -> Job {
  Job {
    sender: addr.Endpoint.read(sender) else panic("that's an address and a port"),
    request: Request { verb: :pack, reference: "{reference}", words: [] },
  }
}

fn admitted(sender: Str, reference: Int) -> Ticket {
  :admitted(ticket) = Intake.admit(job(sender, reference)) else panic("it wasn't admitted")
  ticket
}

test "an order isn't planned twice at once for one sender" {
  var tickets: List<Ticket> = [admitted("10.0.0.1:5000", 1), admitted("10.0.0.1:5001", 1)]
  expect Intake.admit(job("10.0.0.1:5000", 1)) is :repeat

  tickets.clear()
  expect Intake.admit(job("10.0.0.1:5000", 1)) is :admitted(_)
}

test "one address can't take every place, whichever ports it uses" {
  var tickets = List.filled_by(max_orders_per_address, n => admitted("10.0.0.1:{5000 + n}", n))
  expect Intake.admit(job("10.0.0.1:6000", 99)) is :busy
  expect Intake.admit(job("10.0.0.2:6000", 99)) is :admitted(_)

  _ = tickets.pop()
  expect Intake.admit(job("10.0.0.1:6000", 99)) is :admitted(_)
}

test "there's a limit for all addresses together" {
  _tickets = List.filled_by(max_orders, n => admitted("10.0.0.{n}:5000", n))
  expect Intake.admit(job("10.0.1.1:5000", 1)) is :busy
}
