// What a test's match function fails with. It holds the condition or the input that it refused.

pub data Unreadable { text: Text }
