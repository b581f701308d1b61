{"title":"A stage that walks the beam off","bench":{"parts":{"LD1":{"kind":"laser","hole":{"column":5,"row":13},"facing":"east","foot":"west"},"BS1":{"kind":"splitter","hole":{"column":10,"row":13},"facing":"west","foot":"east"},"ST1":{"kind":{"stage":{"load":"left","travel":"medium","position":25000}},"hole":{"column":18,"row":13},"facing":"west","foot":"east"},"MR1":{"kind":{"mirror":true},"hole":{"column":18,"row":7},"facing":"south","foot":"north"},"PD1":{"kind":"detector","hole":{"column":14,"row":7},"facing":"east","foot":"west"},"MR2":{"kind":{"mirror":true},"hole":{"column":10,"row":3},"facing":"east","foot":"west"},"PD2":{"kind":"detector","hole":{"column":18,"row":3},"facing":"west","foot":"east"},"BS2":{"kind":"splitter","hole":{"column":13,"row":13},"facing":"west","foot":"east"},"PD3":{"kind":"detector","hole":{"column":13,"row":10},"facing":"south","foot":"north"}}},"light":{"wavelength":"nm850","diameter":3000,"timing":"group","surroundings":"air"},"pair":{"a":"R","b":"TT"},"target":{"amount":20.000,"unit":"mm"}}