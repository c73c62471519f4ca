// Why a file can't be opened, as the page says it.
pub data Unreadable { reason: Text }
