a1079627cc50d970139fa4c083e6e8ef1d507276137f0600842030fdbce2fb0eff1d00203d88792dc0c8a41d0054ce0923011d00901ec4bc168157ce701d00768bc986081d1089706c53091d4469a1b06b051d91776917cf021d183196bb6a011c1d3a07c4b51cd820cdee5a1ce1d0ff782d1cfe10b3bc161c94ed5f5e0b1c6dc330af051c4a7b98d7021cd740cc6b011bd120e6b51b7510f35a1b7a10f35a02620282d513c1ba8157ce701d00768bc986081d70ca7d0f55011c2c1ca2c32c1c9dd681a9051b6da7b8b51b5358bb161b268dd7021ab6f25a1a605e0b1acd6b01197a2d19b00518b61703011dfdb0e0150f0a6101
