// The tour's best scores, in the browser's storage.
import storage
import ./rules/logbook { Logbook }
import ./rules/visit { Visit }

live saved = storage.slot("logbook", Logbook())
pub live logbook = @saved.value

pub fn save(won: Visit) { @saved.change(it => it.record(won)) }
