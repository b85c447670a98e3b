// The people who work on a mosaic, and what each of them may do.
import ./names { Name }

pub type Role = director | artist | captain

// One member's job on one mosaic. Whatever their role, they're the captain of these sections.
pub data Post { name: Text, role: Role, sections: List<Name> = [] }

pub type Action = direct | paint | look_after(Text)

pub fn Post.may(self, action: Action) -> Bool {
  // The routes and the rules both call this, so only these claims would notice a mistake in it.
  claim if @role is :director { result }
  claim if @role is :artist and action is :paint { result }
  claim if @role is :captain and action is :paint { not result }
  claim if @role is not :director and action is :direct { not result }
  claim if @role is not :director and action is :look_after(section) {
    result == any each in @sections { each == section }
  }

  match action {
    :direct => @role is :director
    :paint => @role is :director | :artist
    :look_after(section) => @role is :director or @sections.any(each => each == section)
  }
}
