a2079627cc50d970139fa4c083e6e8ef1d507276137f0600842030fdbce2fb0eff1d00203d88792dc0c8a41d0054ce0923011d00901ec4bc168157ce701d00768bc986081d1089706c53091d4469a1b06b051d91776917cf021d183196bb6a011c1d3a07c4b51cd820cdee5a1ce1d0ff782d1cfe10b3bc161c94ed5f5e0b1c6dc330af051c4a7b98d7021cd740cc6b011bd120e6b51b7510f35a1b7a10f35a02620282d513c1ba8157ce701d00768bc986081d70ca7d0f55011c2c1ca2c32c1c9dd681a9051b6da7b8b51b5358bb161b268dd7021ab6f25a1a605e0b1acd6b01197a2d19b00518b61703011dfdb0e0150f0a61010000842030fdbce2fb0eff1d00203d88792dc1fa161e00406352bfc6011d0054ce0923011d00901ec4bc168157ce701d00480f625e0b1d005fcd95f2091de0667fb781051d5cca52e9d1021d0bc85b166b011c613064cfb51cbce138f05a1c0f4a2d792d1c2dc0b8bc161c7ba3605e0b1c2ada30af051c227e98d7021c3241cc6b011bdd20e6b51b7710f35a1b7b10f35a02620282d513c1ba8157ce701d00480f625e0b1d00e941cc6b011c203d88792d1ca40731af051bf520e6b51b1fc4bc161b8498d7021a11f35a1a635e0b1acd6b01197a2d19b00518b61703011d4c7276137f066101
