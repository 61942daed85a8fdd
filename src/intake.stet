// Keeps track of the orders that are being planned, so that no bench can crowd out the others.

import addr
import ./protocol { Refusal, Request }

const max_orders_per_address = 8
const max_orders = 256

// A sender's port tells one bench's program from another's on the same machine.
pub data Job { sender: addr.Endpoint, request: Request }

// Dropping this makes room for another order, even after a panic.
pub unique type Ticket { job: Job } cleanup Intake.finish(job)

// `repeat` is a bench asking again before its answer is ready. That answer will serve for both.
pub type Admission = admitted(Ticket) | repeat | busy

pub type Jobs { running: List<Job> = [] }
  // The claims have README's numbers, so that a slip in the constants can't change them too.
  claim @running.size <= 256
  claim every address: addr.Addr { count_from(address, @running) <= 8 }
  claim every job: Job { @running.count_of(job) <= 1 }

spec fn count_from(address: addr.Addr, jobs: [Job]) -> Int {
  jobs.count(job => job.sender.address == address)
}

pub fn Jobs.new() -> Jobs { Jobs {} }

pub shared port Intake = Jobs { admit, finish }

pub fn Jobs.admit(edit self, job: Job) -> Admission {
  claim (result is :repeat) == (old @running).has(job)
  claim if result is :busy {
    (old @running).size == 256 or count_from(job.sender.address, old @running) == 8
  }

  claim if result is :admitted(ticket) {
    ticket.job == job and @running == old @running + [job]
  } else {
    @running == old @running
  }

  if @running.has(job) { return :repeat }
  from_address = @running.count(other => other.sender.address == job.sender.address)
  if from_address >= max_orders_per_address or @running.size >= max_orders { return :busy }

  @running.push(job)
  :admitted(Ticket { job })
}

pub fn Jobs.finish(edit self, job: Job) {
  claim every other: Job {
    @running.has(other) == (other != job and (old @running).has(other))
  }

  @running.retain(other => other != job)
}

// Returns none for a repeat, which gets no reply of its own.
pub fn ticket_for(job: Job) -> Ticket? fails Refusal {
  match take Intake.admit(job) {
    :admitted(ticket) => ticket
    :repeat => none
    :busy => fail :busy
  }
}
