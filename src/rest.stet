// A rest is an unbroken run of time off duty or in the sleeper berth, in any mix.

pub data Rest { start: Int, minutes: Size = 0 }

pub fn Rest.end(self) -> Int { @start + @minutes }
