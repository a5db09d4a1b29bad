# A negative is seen without being listed, so "shall not" and "is not permitted to" need no entry.
duty: shall, must, is to, are to, is required to, are required to, is obliged to, are obliged to
duty: undertakes to, agrees to, is responsible for, are responsible for
prohibition: is prohibited from, are prohibited from, is prohibited, are prohibited
prohibition: is forbidden to, are forbidden to, shall refrain from, must refrain from
permission: may, is permitted to, are permitted to, is entitled to, are entitled to
permission: shall be permitted to, shall be entitled to, reserves the right to, need not

# These add to the built-in words that begin a condition or an exception.
condition: weather permitting
exception: barring
