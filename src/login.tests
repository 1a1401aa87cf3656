// Lets other modules' tests act as an owner without a connection.
pub fn owner_of(restaurant: Name) -> Owner { Owner { restaurant } }
