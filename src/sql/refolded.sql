-- This is a migration, so never edit it once it has run.
--
-- Earlier releases left full-width letters and inner spaces in a name's key. For such a key, which
-- is in lower case, this returns the one that fields.key_of now gives. For any other it's null.
create function refolded(stored text) returns text language sql immutable parallel safe
return case
  when stored ~ '[\uFF01-\uFF5E\u00A0\u1680\u2000-\u200A\u202F\u205F\u3000]|  '
  then normalize(translate(
    regexp_replace(stored, '[ \u00A0\u1680\u2000-\u200A\u202F\u205F\u3000]+', ' ', 'g'),
    U&'\FF01\FF02\FF03\FF04\FF05\FF06\FF07\FF08\FF09\FF0A\FF0B\FF0C\FF0D\FF0E\FF0F'
      || '０１２３４５６７８９' || U&'\FF1A\FF1B\FF1C\FF1D\FF1E\FF1F\FF20'
      || U&'\FF3B\FF3C\FF3D\FF3E\FF3F\FF40'
      || 'ａｂｃｄｅｆｇｈｉｊｋｌｍｎｏｐｑｒｓｔｕｖｗｘｙｚ' || U&'\FF5B\FF5C\FF5D\FF5E',
    '!"#$%&''()*+,-./0123456789:;<=>?@[\]^_`abcdefghijklmnopqrstuvwxyz{|}~'), nfc)
  end
