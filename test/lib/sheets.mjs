// Writes made-up files. The records begin on 2 March 2026, in the building Main.

export const limits = "material,low,high,swing\nWood,45,60,10"

export const range = count => Array.from({ length: count }, (_, i) => i)

export function time(hour) {
  return new Date(Date.UTC(2026, 2, 2, hour)).toISOString().slice(0, 16).replace("T", " ")
}

// `rooms` has a function for each room, which gives an hour's humidity, or null if it's silent.
export function readings(days, rooms) {
  const times = range(days * 24).map(time)
  const rows = Object.entries(rooms).flatMap(([room, level]) => {
    return times.flatMap((at, hour) => level(hour) === null ? [] : `${at},Main,${room},${level(hour)}`)
  })
  return `time,building,room,humidity\n${rows.join("\n")}`
}

// Each stay is of a wooden object, and may have the hours at which it begins and ends.
export function shelves(stays) {
  const rows = stays.map(({ number, name = "Pot", room, from = 0, until }) => {
    return `${number},${name},Wood,Main,${room},A,${time(from)},${until ? time(until) : ""}`
  })
  return `object,name,material,building,room,shelf,from,until\n${rows.join("\n")}`
}
