// What both the server and the page may have to say.

pub const out_of_date = "This tour has changed since you saw it, so nothing was done. Check your price, and press again if you still want to."

pub const too_many_joins = "Your ranch has joined or begun waiting for this tour five times today, which is the most in one day. It can't confirm by hand or begin waiting again before midnight, Darwin time."
