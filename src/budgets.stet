// How long an outing takes, and how long it may.
import ./rules

pub type Minutes = Int where 1 <= it <= 100_000, "has to be a whole number from 1 to 100,000"

// The paces are minutes per km. Since inspecting is never the quicker, an outing that fits still
// does if it leaves out an inspection. The cuts rely on that.
pub data Budget { minutes: Minutes, inspect_pace: Minutes, drive_pace: Minutes }
  where drive_pace <= inspect_pace

// The time for so many meters of each job, rounded up.
pub fn Budget.minutes_for(self, inspecting: Int, driving: Int) -> Int {
  claim (result <= @minutes) == rules.is_in_time(self, inspecting, driving)

  thousandths = i128(inspecting) * @inspect_pace + i128(driving) * @drive_pace
  Int((thousandths + 999).floor_div(1000))
}

// The limit is a whole number, so rounding up never changes the answer.
pub fn Budget.allows(self, inspecting: Int, driving: Int) -> Bool {
  @minutes_for(inspecting, driving) <= @minutes
}
