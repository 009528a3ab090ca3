// Values that several modules' tests share.
import ./spots { Spot }

pub const fizz = Spot { advertiser: "Fizz", sector: "drinks", seconds: 30 }
pub const pop = Spot { advertiser: "Pop", sector: "drinks", seconds: 15 }
pub const volt = Spot { advertiser: "Volt", sector: "cars", seconds: 15 }
