pub fn signed_in_as(name: Name, role: Role) -> Member { Member { name, role } }
