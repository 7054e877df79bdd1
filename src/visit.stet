// What the devices are given to enter, whether the trade is made up or comes from a diary.
import ./books { AccountId }
import ./documents { DeviceId, Slip }

// A slip, with the person who enters it and the account that it belongs in.
pub data Visit { person: DeviceId, account: AccountId, slip: Slip }
