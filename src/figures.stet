// What some stopped minutes are worth.
import ./terms { Money }

pub data StoppedMinutes { port: Int, contractor: Int, weather: Int, total: Int }

pub data Figures { stopped_minutes: StoppedMinutes, waiting_pay: Money, extra_minutes: Int }
