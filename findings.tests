fn text_of(finding: Finding) -> Text { "{finding}" }

test text_of {
  :repaired(Repair { list: 1, slot: 9, field: :skip_link })             => "repaired the skip link of slot 9, in list 1"
  :repaired(Repair { list: none, slot: 7, field: :identity })           => "repaired the identity of slot 7, which is free"
  :repaired(Repair { list: 0, slot: 6, field: :checksum })              => "repaired the checksum of slot 6, in list 0"
  :repaired(Repair { list: none, slot: 8, field: :identity, is_quarantined: true }) => "repaired the identity of slot 8, in quarantine"
  :damaged_payload(DamagedPayload { list: none, slot: 8 })              => "the payload of slot 8, in quarantine, is damaged"
  :gap(Gap { list: 2, after: none })                                    => "list 2 may be missing records at its start"
  :quarantined(Quarantine { list: none, reason: :cut_off, slots: [8] }) => "quarantined 1 record: too few links lead there"
  :quarantined(Quarantine { list: 0, reason: :already_there, slots: [8, 9] }) => "quarantined 2 records of list 0: already in quarantine when the array was opened"
}
