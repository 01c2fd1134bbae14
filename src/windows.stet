// Maintenance and reservations, as the machine server reports them.
import json { Json }

// A period on some machines, or on all of them if it names none. Maintenance is just a window.
pub data Window { start: Moment, end: Moment, machines: List<Text> = [] }

// A window that a job may run in if it gives the name.
pub data Reservation { name: Text, window: Window }

pub Window is Json

// The server sends a reservation's name and window as one object.
pub data SentReservation { name: Text, start: Moment, end: Moment, machines: List<Text> = [] }

pub SentReservation is Json

pub Reservation is StandIn {
  fn stand_in(self) -> SentReservation {
    Window { start, end, machines } = @window
    SentReservation { name: @name, start, end, machines }
  }

  fn from_stand_in(take sent: SentReservation) -> Reservation? {
    SentReservation { name, start, end, machines } = take sent
    Reservation { name, window: Window { start, end, machines } }
  }
}

// A window that ends before it starts isn't past until its start is.
pub fn Window.is_past(self, now: Moment) -> Bool { @start <= now and @end <= now }

pub fn Window.has_machine(self, name: Text) -> Bool { @machines.is_empty() or @machines.has(name) }

// The claims use this and not `has_machine`, so that one slip can't change both.
pub spec fn Window.is_for(self, name: Text) -> Bool { @machines.is_empty() or @machines.has(name) }
