// What the scripts share. They're programs, so they can't import a .tests file.

import polyhedra { Kind }

// `text` names the solid.
pub data WrongAnswer { text: Text, problem: Text }

pub fn sizes(kinds: [Kind]) -> List<Int> { kinds.map(kind => kind.members.size) }
