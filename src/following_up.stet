// Following up the things in her stories.
part of night

// The things that the player could ask about, in the order of `things.all`.
fn Night.things_told(self) -> List<Thing> { things.all.filter(thing => @puzzle.has_told(thing)) }
