part of game

// Whether these are the game's floods, and then some that its wall would let in.
spec fn follows_forecast(floods: [Flood], game: Game) -> Bool {
  game.floods.size <= floods.size <= last_tide
    and (every at, flood in game.floods { floods[at] == flood })
    and every tide: Tide {
      if game.floods.size < tide <= floods.size {
        is_flood_of(floods[tide - 1], Shore { beach: game.beach, wall: game.wall, tide })
      }
    }
}

// The last tide reaches all that the others do, so it alone says who is at risk.
proof fn last_tide_decides(game: Game) {
  spec highest = Shore { beach: game.beach, wall: game.wall, tide: last_tide }
  claim every tent: Square {
    will_flood(game, tent) == (game.floods.size < last_tide and is_joined_to_sea(highest, tent))
  }

  prove every tent: Square {
    if will_flood(game, tent) { is_joined_to_sea(highest, tent) }
  } by {
    prove every tide: Tide {
      if is_joined_to_sea(Shore { beach: game.beach, wall: game.wall, tide }, tent) {
        is_joined_to_sea(highest, tent)
      }
    } by {
      higher_tides_reach_farther(
        Shore { beach: game.beach, wall: game.wall, tide },
        last_tide,
        tent,
      )
    }
  }
}
