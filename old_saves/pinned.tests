// Bytes that earlier releases really saved, in hex. releases.tests restores them.

// The first release saved this, in the middle of a shower on the tank's ninth day.
pub const first_release_save: List<Text> = [
  "83cb11e85e0764878705c056f35dae785ec7a4dd8ae219204e1844001960ea19102718c819b80b860b04cb05e432",
  "ba7507a691dfe907d2051f062106fa058605cf0535050519d20519e30519001e1bc0ce416b84c570f8bbebe4f0f2",
  "857107aa3b326d489a27fd839717845b3aff82241ff4611b1cdc416b1bf0da416b1b1cdc416b001b1cdc416b1b1c",
  "dc416be01b1cdc416b848d252c7bc385d8c6197c921984e419b80b1b1cdc416b85f41dd58760ad2dbde3ca81f423",
  "e0862c01d355fe6e81b314d2bcd81bf0da416b19b80b0119c4ea0019c4ea81f423e081f423e084aa3b369dffc9b4",
  "fc1b1cdc416b83b815f4345cab848d252c7bc385d8c61998e919fce919b80b1b6881416b1aa0bb0d19b45a186b19",
  "885984232fb393dc97b99d1ce010d03a091c00033d6807855e07f43465932e9c5cab1c840f5b41021a50d3271c84",
  "0f5b41021b0c0ccd56199c6300ebc11f1b",
]

// The first two releases saved these at noon on a tank's ninth day. It had cooled too fast for five
// days and then drawn 600 W without a break, so it had a warning of every fault.
pub const first_release_warnings: List<Text> = [
  "83cb11e85e0764878705c056f35dae785ec7a4dd8ae219204e1844001960ea19102718c819b80b860b04cb05e432",
  "ba7507a691dfe905e41382138413af13af130019af13e0001b1c773d6b84c570f8bbebe4f0f2857107aa3b326d48",
  "9a27fd839717845b3affe01b4021426b001b4021426b1b4021426be0e0848d252c7bc385d8c61960ea1960ea1958",
  "021b4021426b85f41dd58760ad2dbde3ca81f423841b24b428953e866d0500195351195751862c01d355fe6e81b3",
  "14d2bcd81b8078416b195802011960ea011960ea81f423841b24b428953e866d0300195851195a5181f423841b24",
  "b428953e866d0300195851195a5184aa3b369dffc9b4fc1b4021426b83b815f4345cab848d252c7bc385d8c61960",
  "ea19c4ea19b0041ba8813d6b1b008ed00a1a989f04e00084232fb393dc97b99d1c00e90cbf091c00e90cbf09855e",
  "07f43465932e9c5cab1c008ef301041b00828b01001c004200070219c0a800531cb032",
]

pub const second_release_warnings: List<Text> = [
  "83cb11e85e0764878705c056f35dae785ec7a4dd8ae219204e1844001960ea19102718c819b80b860b04cb05e432",
  "ba7507a691dfe905e41382138413af13af130019af13e0001b1c773d6b84c570f8bbebe4f0f2857107aa3b326d48",
  "9a27fd839717845b3affe01b4021426b001b4021426b1b4021426be0e0848d252c7bc385d8c61960ea1960ea1958",
  "021b4021426b85f41dd58760ad2dbde3ca81f423841b24b428953e866d0500195351195751862c01d355fe6e81b3",
  "14d2bcd81b8078416b195802011960ea011960ea81f423841b24b428953e866d0300195851195a5181f423841b24",
  "b428953e866d0300195851195a51897d025a35aa3be43c369ddbc5ffc9accfb4fc001b00843d6b1b4021426b83b8",
  "15f4345cab848d252c7bc385d8c61960ea19c4ea19b0041ba8813d6b1b008ed00a1a989f0483b815f4345cab848d",
  "252c7bc385d8c61960ea19c4ea19b0041ba8813d6b1b008ed00a1a989f041a409d04e0000084232fb393dc97b99d",
  "1c00e90cbf091c00e90cbf09855e07f43465932e9c5cab1c008ef301041b00828b01001c004200070219c0a80011",
  "d2085c",
]

// The third release saved these from a tank that stood at 55 degrees for its first day. At 21:30 a
// quiet hour had both its ends, and at midnight nothing of the new day had been observed.
pub const third_release_evening: List<Text> = [
  "83cb11e85e0764878705c056f35dae785ec7a4dd8ae219204e1844001960ea19102718c819b80b860b04cb05e432",
  "ba7507a691df401419e705e0001bc80c386b84c570f8bbebe4f0f2857107aa3b326d489a27fd839717845b3affe0",
  "1bd81a386b00001b80ec366b82610ab815848d252c7bc385d8c619d8d619d8d6001bd81a386b848d252c7bc385d8",
  "c619d8d619d8d6001bc80c386be0848d252c7bc385d8c619d8d619d8d6001bd81a386b85f41dd58760ad2dbde3ca",
  "81f423e0862c01d355fe6e81b314d2bcd8e0000019d8d60019d8d681f423e081f423e0897d025a35aa3be43c369d",
  "dbc5ffc9accfb4fc1a582e01e01b80ec366b83b815f4345cab848d252c7bc385d8c619d8d619d8d6001b80ec366b",
  "001a582e0183b815f4345cab848d252c7bc385d8c619d8d619d8d6001b80ec366b001a582e0100e0001a582e0184",
  "232fb393dc97b99d1c809e8bc5081c809e8bc508855e07f43465932e9c5cab3b37c9faf300001b38c9faf31a582e",
  "01004bf726bf",
]

pub const third_release_midnight: List<Text> = [
  "83cb11e85e0764878705c056f35dae785ec7a4dd8ae219204e1844001960ea19102718c819b80b860b04cb05e432",
  "ba7507a691df41000000e0001bf836386b84c570f8bbebe4f0f2857107aa3b326d489a27fd839717845b3affe01b",
  "003e386b00001b80ec366b82610ab815e0848d252c7bc385d8c619d8d619d8d6001bf836386be0848d252c7bc385",
  "d8c619d8d619d8d6001b003e386b85f41dd58760ad2dbde3ca81f423e0862c01d355fe6e81b314d2bcd8e0000039",
  "1f4e00391f4e81f423e081f423e0897d025a35aa3be43c369ddbc5ffc9accfb4fc00e01b80ec366b83b815f4345c",
  "ab848d252c7bc385d8c619d8d619d8d6001b80ec366b001a80510183b815f4345cab848d252c7bc385d8c619d8d6",
  "19d8d6001b80ec366b001a80510100e0000084232fb393dc97b99d1c809e8bc5081c809e8bc508855e07f4346593",
  "2e9c5cab000000000000862d0442",
]

// The fourth release saved these from `turned_down_tank`, turned down for 0 and 12 hours.
pub const fourth_release_free: List<Text> = [
  "850000cb115750e85e076402878705c056f35dae785ec7a4dd8ae219204e1844394f461960ea19102718c819b80b",
  "838705ae78baef19204e1960ea01860b04cb05e432ba7507a691df400019e705e00000864a06c570f8bbebe4f0f2",
  "3df7848d252c7bc385d8c619204e19204e001b907e3a6b857107aa3b326d489a27fd839717845b3affe01b907e3a",
  "6b00001bd032376b84610ab815f39a0faae0848d252c7bc385d8c619204e19204e001b88773a6b19204e19204ee0",
  "848d252c7bc385d8c619204e19204e001b907e3a6b85f41dd58760ad2dbde3ca81f423e0872c01d355fe6e81b314",
  "d2bcd821e0e0000019204e0019204e1960ea81f423e081f423841b24b428953e866d02001953511954518a7d0291",
  "285a35aa3be43c369ddbc5ffc9accfb4fc1ac04b0319409ce01bd032376b83b815f4345cab848d252c7bc385d8c6",
  "19204e19204e001bd032376b001ac04b0383b815f4345cab848d252c7bc385d8c619204e19204e001bd032376b00",
  "1ac04b0300e0001ac04b0384232fb393dc97b99d1c009502f3011c009502f301865e072f28f43465932e9c5cab00",
  "0000000019c0a80082ab1ce0e01bd032376b1bd032376bc0df7612",
]

pub const fourth_release_held_off: List<Text> = [
  "850000cb115750e85e076402878705c056f35dae785ec7a4dd8ae219204e1844394f461960ea19102718c819b80b",
  "838705ae78baef19204e19102701860b04cb05e432ba7507a691df400019e705e00000864a06c570f8bbebe4f0f2",
  "3df7848d252c7bc385d8c619204e19204e001bd0d5396b857107aa3b326d489a27fd839717845b3affe01b907e3a",
  "6b00001bd032376b84610ab815f39a0faae0848d252c7bc385d8c619204e19204e001b88773a6b19204e19204ee0",
  "848d252c7bc385d8c619204e19204e001b907e3a6b85f41dd58760ad2dbde3ca81f423e0872c01d355fe6e81b314",
  "d2bcd821e0e0000019204e0019204e19102781f423e081f423841b24b428953e866d02001953511954518a7d0291",
  "285a35aa3be43c369ddbc5ffc9accfb4fc1a00a30200e01bd032376b83b815f4345cab848d252c7bc385d8c61920",
  "4e19204e001bd032376b001ac04b0383b815f4345cab848d252c7bc385d8c619204e19204e001bd032376b001ac0",
  "4b0300e019c0a81ac04b0384232fb393dc97b99d1c009502f3011c009502f301865e072f28f43465932e9c5cab00",
  "19c0a800000019c0a80082ab1ce0e0e01bd032376b1217a06a",
]

// It saved this one after three hours at 10 degrees, and nine at 60.
pub const fourth_release_turned_up: List<Text> = [
  "850000cb115750e85e076402878705c056f35dae785ec7a4dd8ae219204e1844394f461960ea19102718c819b80b",
  "838705ae78baef19204e1960ea01860b04cb05e432ba7507a691df400019e705e00000864a06c570f8bbebe4f0f2",
  "3df7848d252c7bc385d8c619204e19204e001b907e3a6b857107aa3b326d489a27fd839717845b3affe01b907e3a",
  "6b00001bd032376b84610ab815f39a0faae0848d252c7bc385d8c619204e19204e001b88773a6b19204e19204ee0",
  "848d252c7bc385d8c619204e19204e001b907e3a6b85f41dd58760ad2dbde3ca81f423e0872c01d355fe6e81b314",
  "d2bcd821e0e0000019204e0019204e19102781f423e081f423841b24b428953e866d02001953511954518a7d0291",
  "285a35aa3be43c369ddbc5ffc9accfb4fc1a90210319409ce01bd032376b83b815f4345cab848d252c7bc385d8c6",
  "19204e19204e001bd032376b001ac04b0383b815f4345cab848d252c7bc385d8c619204e19204e001bd032376b00",
  "1ac04b0300e019302a1ac04b0384232fb393dc97b99d1c009502f3011c009502f301865e072f28f43465932e9c5c",
  "ab0019302a00000019c0a80082ab1ce0e01b00003a6b1bd032376b9e3c60a8",
]

// The fifth release saved these at noon on the third day of a tank with a cold bottom, and two
// suspect days. It heated for each day's first hour, and had supply for one hour or for six.
pub const fifth_release_short_timer: List<Text> = [
  "850000cb115750e85e076403878705c056f35dae785ec7a4dd8ae219204e1844001960ea19102718c819b80b8387",
  "05ae78baef19204e1960ea02860b04cb05e432ba7507a691df400019e705e00000874a06bd30c570f8bbebe4f0f2",
  "3df7848d252c7bc385d8c619204e1960ea19b80b1b909d396b826e29b2c51b808f396b195551857107aa3b326d48",
  "9a27fd839717845b3affe01b40383a6b001b909d396b1b40383a6be0e0848d252c7bc385d8c619204e1960ea001b",
  "40383a6b86f41dd58760ad2dbde3ca23e081f423e0882c01d355fe6e81b314d2bcd821e088fbe019b80b0019204e",
  "011960ea1960ea82241ff4611b909d396b1b808f396b81f423e081f423841b24b428953e866d0200195351195451",
  "8a7d0291285a35aa3be43c369ddbc5ffc9accfb4fc0019409ce01b909d396b83b815f4345cab848d252c7bc385d8",
  "c619204e1960ea19b80b1b909d396b0019b09a83b815f4345cab848d252c7bc385d8c619204e1960ea19b80b1b90",
  "9d396b0019b09a19100e187d19b09a19b09ae084232fb393dc97b99d1c00bf07d9051c00bf07d905865e072f28f4",
  "3465932e9c5cab3bcf058c4319b09a1a80cba4001b0069d04d19c0a80082ab1ce0e0e0e0c666ccd2",
]

pub const fifth_release_long_timer: List<Text> = [
  "850000cb115750e85e076403878705c056f35dae785ec7a4dd8ae219204e1844001960ea19102718c819b80b8387",
  "05ae78baef19204e1960ea02860b04cb05e432ba7507a691df400019e705e00000874a06bd30c570f8bbebe4f0f2",
  "3df7848d252c7bc385d8c619204e1960ea001be0e3396b826e29b2c51b808f396b195551857107aa3b326d489a27",
  "fd839717845b3affe01b40383a6b001b909d396b1b40383a6be0e0848d252c7bc385d8c619204e1960ea001b4038",
  "3a6b86f41dd58760ad2dbde3ca23e081f423e0882c01d355fe6e81b314d2bcd821e088fbe019b80b0019204e0119",
  "60ea1960ea82241ff4611b909d396b1b808f396b81f423e081f423841b24b428953e866d02001953511954518a7d",
  "0291285a35aa3be43c369ddbc5ffc9accfb4fc19504619409ce01b909d396b83b815f4345cab848d252c7bc385d8",
  "c619204e1960ea19b80b1b909d396b0019b09a83b815f4345cab848d252c7bc385d8c619204e1960ea19b80b1b90",
  "9d396b0019b09a19100e187d19605419b09ae084232fb393dc97b99d1c00bf07d9051c00bf07d905865e072f28f4",
  "3465932e9c5cab3bcf058c431960541a80cba4001b0069d04d19c0a80082ab1ce0e0e01b90fa366bb60b9b55",
]

// The fifth release saved this after three days of low power, with the warning just raised.
pub const fifth_release_low_power: List<Text> = [
  "850000cb115750e85e076403878705c056f35dae785ec7a4dd8ae219204e1844001960ea19102718c819b80b8387",
  "05ae78baef19204e1960ea00860b04cb05e432ba7507a691df430000000000e0001bf8d93a6b874a06bd30c570f8",
  "bbebe4f0f23df7848d252c7bc385d8c61960ea1960ea001b00e13a6b826e29b2c51b00e13a6b195651857107aa3b",
  "326d489a27fd839717845b3affe01b00e13a6b001b201c3a6b1b201c3a6b84610ab815f39a0faae0848d252c7bc3",
  "85d8c61960ea1960ea001bf8d93a6b19204e19204ee0848d252c7bc385d8c61960ea1960ea001b00e13a6b86f41d",
  "d58760ad2dbde3ca23e081f423e0882c01d355fe6e81b314d2bcd821e088fbe00000391f4e00391f4e1a187301e0",
  "81f423e081f423841b24b428953e866d03001953511955518a7d0291285a35aa3be43c369ddbc5ffc9accfb4fc00",
  "00e01b201c3a6b83b815f4345cab848d252c7bc385d8c61960ea1960ea19dc051b201c3a6b0019e0c483b815f434",
  "5cab848d252c7bc385d8c61960ea1960ea19dc051b201c3a6b0019e0c400e00000e084232fb393dc97b99d1c00e9",
  "0cbf091c00e90cbf09865e072f28f43465932e9c5cab0000000000000082ab1ce0e0e0e01e43e844",
]

// The fifth release saved these from a hot tank that draws half its power for 24 hours from 23:30
// on its first day. One is from 18:00 that day, after a top-up at noon. The other had no top-ups,
// and is from 12:00 in UTC on the third, after the clocks had gone forward.
pub const fifth_release_topped_up: List<Text> = [
  "850000cb115750e85e076403878705c056f35dae785ec7a4dd8ae219204e1844001960ea19102718c819b80b8387",
  "05ae78baef19204e1960ea00860b04cb05e432ba7507a691df401019e705e0001b98e2376b874a06bd30c570f8bb",
  "ebe4f0f23df7848d252c7bc385d8c61960ea1960ea001ba0e9376b826e29b2c51b80ec366b195351857107aa3b32",
  "6d489a27fd839717845b3affe01ba0e9376b001b4095376b1b4095376b84610ab815f39a0faae0848d252c7bc385",
  "d8c61960ea1960ea001b98e2376b19204e19204ee0848d252c7bc385d8c61960ea1960ea001ba0e9376b86f41dd5",
  "8760ad2dbde3ca23e081f423e0882c01d355fe6e81b314d2bcd821e088fbe019dc05001960ea001960ea1960ea82",
  "241ff4611b4095376b1b1494376b81f423e081f423e08a7d0291285a35aa3be43c369ddbc5ffc9accfb4fc1994a7",
  "19409ce01b4095376b83b815f4345cab848d252c7bc385d8c61960ea1960ea19dc051b4095376b0019605483b815",
  "f4345cab848d252c7bc385d8c61960ea1960ea19dc051b4095376b00196054192c010a001994a7e084232fb393dc",
  "97b99d1c00e90cbf091c00e90cbf09865e072f28f43465932e9c5cab3b1fb43f46001ad0dd06001b003b71e91920",
  "fd0082ab1ce0e0e0e055d2f816",
]

pub const fifth_release_after_spring: List<Text> = [
  "850000cb115750e85e076403878705c056f35dae785ec7a4dd8ae219204e184419100e1960ea19102718c819b80b",
  "838705ae78baef19204e1960ea00860b04cb05e432ba7507a691df41000b00e0001b302a3a6b874a06bd30c570f8",
  "bbebe4f0f23df7848d252c7bc385d8c61960ea1960ea001b40383a6b826e29b2c51b7081396b195551857107aa3b",
  "326d489a27fd839717845b3affe01b40383a6b001b7888396b1b7888396b84610ab815f39a0faa848d252c7bc385",
  "d8c61960ea1960ea001b40383a6b848d252c7bc385d8c61960ea1960ea001b302a3a6b19204e19204ee0848d252c",
  "7bc385d8c61960ea1960ea001b40383a6b86f41dd58760ad2dbde3ca23e081f423e0882c01d355fe6e81b314d2bc",
  "d821e088fbe019dc05001960ea011960ea1960ea82241ff4611b7888396b1b7081396b81f423841b24b428953e86",
  "6d010019545119545181f423841b24b428953e866d02001953511954518a7d0291285a35aa3be43c369ddbc5ffc9",
  "accfb4fc19c8af19409ce01b7888396b83b815f4345cab848d252c7bc385d8c61960ea1960ea19dc051b7888396b",
  "0019c8af83b815f4345cab848d252c7bc385d8c61960ea1960ea19dc051b7888396b0019c8af1a80510119f50200",
  "19c8af1bf836386b84232fb393dc97b99d1c00e90cbf091c00e90cbf09865e072f28f43465932e9c5cab00001ae0",
  "3229000019d0b60082ab1ce0e0e0e071cd0f25",
]

// The sixth release saved this at noon on a tank's fifth day. It had three days of low power, one
// at full power, and since then has been topped up at half power.
pub const sixth_release_low_power: List<Text> = [
  "850000cb115750e85e076404878705c056f35dae785ec7a4dd8ae219204e1844001960ea19102718c819b80b8387",
  "05ae78baef19204e1960ea00860b04cb05e432ba7507a691df430000000000e0001bf8d93a6b874a06bd30c570f8",
  "bbebe4f0f23df7848d252c7bc385d8c61960ea1960ea001b40db3c6b826e29b2c51b80323c6b195751857107aa3b",
  "326d489a27fd839717845b3affe01b40db3c6b001b38d43c6b1b38d43c6b84610ab815f39a0faae0848d252c7bc3",
  "85d8c61960ea1960ea001b40db3c6b19204e19204ee0848d252c7bc385d8c61960ea1960ea001b40db3c6b87f41d",
  "d58760ad2cb12dbde3ca23e081f423e0892c01ff1ad355fe6e81b314d2bcd821e088fbe00119dc05001960ea0019",
  "60ea1960eae081f423e00181f423841b24b428953e866d03011953511955518a7d0291285a35aa3be43c369ddbc5",
  "ffc9accfb4fc19e40c19409ce01b38d43c6b83b815f4345cab848d252c7bc385d8c61960ea1960ea19dc051b38d4",
  "3c6b0019080783b815f4345cab848d252c7bc385d8c61960ea1960ea19dc051b28c63c6b1ad0dd06191815192c01",
  "187d0019e40ce085232fb393dc97b99d1dcd1c00e90cbf091c00e90cbf09865e072f28f43465932e9c5cab1b8074",
  "d21a001ac06552000019c0a8000082ab1ce0e0e0e03671a826",
]

// It saved this one at noon on the third day, from a tank whose first evening's draw was only
// reheated after midnight.
pub const sixth_release_owing: List<Text> = [
  "850000cb115750e85e076404878705c056f35dae785ec7a4dd8ae219204e1844001960ea19102718c819b80b8387",
  "05ae78baef19204e1960ea00860b04cb05e432ba7507a691df4200000c00e0001b302a3a6b874a06bd30c570f8bb",
  "ebe4f0f23df7848d252c7bc385d8c61960ea1960ea001b40383a6b826e29b2c51b808f396b195551857107aa3b32",
  "6d489a27fd839717845b3affe01b40383a6b001b1853386b1b1853386b84610ab815f39a0faa848d252c7bc385d8",
  "c61960ea1960ea001b40383a6b848d252c7bc385d8c61960ea1960ea001b302a3a6b19204e19204ee0848d252c7b",
  "c385d8c61960ea1960ea001b40383a6b87f41dd58760ad2cb12dbde3ca23e081f423e0892c01ff1ad355fe6e81b3",
  "14d2bcd821e088fbe00100001960ea001960ea1960eae081f423e00081f423e08a7d0291285a35aa3be43c369ddb",
  "c5ffc9accfb4fc1a28e50119409ce01b1853386b83b815f4345cab848d252c7bc385d8c61960ea1960ea19b80b1b",
  "1853386b001a28e50183b815f4345cab848d252c7bc385d8c61960ea1960ea19b80b1b1853386b001a28e50100e0",
  "001a28e501e085232fb393dc97b99d1dcd1c00e90cbf091c00e90cbf09865e072f28f43465932e9c5cab00000000",
  "0019c0a80019c40782ab1ce0e0e0e0b601db54",
]
