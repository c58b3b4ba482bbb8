// Orders and deletions are sent to all the systems at once. A task that finds sign-in restored puts
// the brake on, and the others then send no more.

pub shared port Brake = Lever { put_on, is_on }

pub data Lever { is_pulled: Bool = false }

fn Lever.put_on(edit self) { @is_pulled = true }

fn Lever.is_on(self) -> Bool { @is_pulled }
