// A request that can't be carried out. The message tells the linguist why.
pub data Refusal { message: Text }

pub fn refusal(take message: Text) -> Refusal { Refusal { message } }
