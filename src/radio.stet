// Connects the switches' port to the simulated street, with the delays of a radio link.
import ./pace { Pace }
import ./street { Street }
import ./switches { Order, Switches }

const travel_time = 200ms
const patience = 1500ms

pub shared port Simulation = Street { deliver, read_meter, strain }

pub data Radio { pace: Pace }

pub Radio is Switches {
  fn send(self, id: Size, order: Order, serial: Int) -> Switches.send {
    // The link changes no order, and makes up no answer.
    claim before Simulation.deliver(to, sent, number, _) {
      to == id and sent == order and number == serial
    }

    claim if result is :ok(position) { Simulation.deliver returned some(position) }

    if not @pace.wait(travel_time) { return :canceled }
    answer = Simulation.deliver(id, order, serial, @pace.elapsed())
    if answer is some(position) { return :ok(position) }
    if @pace.wait(patience) { :timed_out } else { :canceled }
  }

  fn read_meter(self, id: Size) -> Switches.read_meter {
    claim if result is :ok(reading) { Simulation.read_meter(id) returned some(reading) }

    if not @pace.wait(travel_time) { return :canceled }
    if Simulation.read_meter(id, @pace.elapsed()) is some(reading) { return :ok(reading) }
    if @pace.wait(patience) { :timed_out } else { :canceled }
  }
}
